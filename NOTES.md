# Notes

## Rules that must always hold
1. One press of a button does at most one thing, however long I hold it.
2. A press never comes out after its buffer has run out, and until then it isn't lost.
3. I only get an action that the game permits. If my input fits several, I get the one with the
   highest priority, and among those the longest motion.
4. A charge counts only once I've held it for its full number of frames.
5. I'm never reported as holding left and right, or up and down, together.
6. A stick that rests inside its dead zone doesn't move my character.
7. My moves work the same whichever way I face.
