# When to Ask Users

Decides from local usage history whether an extension may show a tip, a survey or a rating request.
