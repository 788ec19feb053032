// Lemmas on how the steps and the solutions of a pool add up from those of its pieces.

part of proved

proof fn same_work(
  puzzle: Puzzle,
  a: [Piece<Int, List<Int>>],
  b: [Piece<Int, List<Int>>],
  height: Int,
) {
  require a.size == b.size
  require every i in 0..a.size {
    identical(a[i].job, b[i].job) and a[i].held.items() == b[i].held.items()
  }

  claim puzzle.solutions_in(a, height) == puzzle.solutions_in(b, height)
  claim puzzle.steps_in(a, height) == puzzle.steps_in(b, height)
}

proof fn cut_at(puzzle: Puzzle, pieces: [Piece<Int, List<Int>>], at: Int, height: Int) {
  require 0 <= at <= pieces.size
  claim puzzle.solutions_in(pieces, height)
    == puzzle.solutions_in(pieces[..at], height) + puzzle.solutions_in(pieces[at..], height)
}

proof fn around_one(puzzle: Puzzle, pieces: [Piece<Int, List<Int>>], at: Int, height: Int) {
  require 0 <= at < pieces.size
  claim puzzle.solutions_in(pieces, height)
    == puzzle.solutions_in(pieces[..at], height)
      + puzzle.solutions_of(pieces[at].job, height)
      + pieces[at].held.items()
      + puzzle.solutions_in(pieces[at + 1..], height)
  claim puzzle.steps_in(pieces, height)
    == puzzle.steps_in(pieces[..at], height)
      + puzzle.steps_of(pieces[at].job, height).size
      + puzzle.steps_in(pieces[at + 1..], height)
}
