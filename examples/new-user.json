{"events": []}
