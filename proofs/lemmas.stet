// Facts that help the proofs in proved.stet. A reader of its claims can skip them.

part of proved

proof fn children_add_up(puzzle: Puzzle, path: [Int], target: [Int]) {
  claim puzzle.yields_from(path, target)
    == puzzle.yields_at(path, target) + puzzle.owed_by(puzzle.children(path), target)
}
