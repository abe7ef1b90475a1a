# Notes

## Open questions
- **How far should a wrong clock be trusted?** A merged history can hold events that are dated after
  now. One that holds a prompt back counts at once, and its wait runs from its own date. One that
  earns a prompt counts only when its date has come. That never asks too early, but an error that's
  dated a year ahead silences every prompt for that year.
- **What does "never ask again" cover?** The extension says so when it records the choice: one
  prompt, every prompt of a kind, or everything. The library can't tell that a prompt with a new id
  is an old one reworded, unless the catalog lists the old id under `formerly`.

## What must always hold
1. Once I've said "never ask again", I'm never asked again, whatever is updated or merged.
2. I'm not asked anything during the quiet period after an error, in whichever browser it happened.
3. I'm never offered a prompt that costs more than is left of my annoyance budget.
4. Merging loses nothing, and merging the same history twice changes no count.
5. When I put a prompt off or dismiss it, it stays away, and for longer each time that I dismiss it.
6. I'm never given a tip about a feature that I've already used.
7. As a developer, I get one prompt to show, or a reason why each of them has to wait.
