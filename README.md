# backtrack
A depth-first search over any state that you can change and undo.
