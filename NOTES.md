# Notes

## Open questions
- **Is a late navigation cue better than none?** The spec doesn't say what happens when a cue can't
  meet its deadline. It's worked out anyway, and labeled `late`.
- **What does a background sound get when time is short and it has no earlier answer?** It's told
  `missed`, since working it out would hold up the next frame's navigation cues.
- **Are two importances enough?** The spec names navigation cues and background sounds, so there are
  just those. Within each, the earliest deadline goes first.
- **Do games share a world?** They don't. Each connection has its own, and one listener.

## Rules that must always hold
1. A sound that I hear from another room points toward the opening that it arrives through.
2. Closing a door never makes a sound louder.
3. My navigation cues are worked out before any background sound.
4. A navigation cue never tells me how things were before a door changed.
5. If I'm given an earlier answer, I'm told how old it is.
6. Every sound that I ask about in a frame gets one reply.
