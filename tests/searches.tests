// Helpers that carry on with a search of any problem whose choices are Ints.
import backtrack { Problem, Search, unlimited }
import random
import ./formats { reread }

// Runs a search to its end, and returns the solutions that it had left. The search goes by `next`
// and a copy goes by `run`, and the two have to agree.
pub fn finish<P: Owned + Copy + Equal + Problem of Int>(edit search: Search<P>) -> List<List<Int>> {
  var twin = copy search, by_next = List<List<Int>>(), by_run = List<List<Int>>()
  while search.next(unlimited) is :found { by_next.push(search.path()) }
  twin.run(unlimited, (_, path) => by_run.push(path))
  expect by_run == by_next and twin.steps == search.steps and twin.state == search.state
  by_next
}

// None of these asks for solutions or takes any work away, so `split` is only for a search that has
// nothing to give.
pub type Interlude = nothing | estimate | split | resume | resume_from_json | resume_from_bytes

// The interludes that suit any search.
pub const all_but_split: List<Interlude> = Interlude.all.filter(interlude => interlude != :split)

// Returns the steps that the search no longer counts, since a resumed one counts from 0.
pub fn interrupt<P: Owned + Copy + Problem of Int>(
  edit search: Search<P>,
  interlude: Interlude,
) -> Int {
  var rng = random.new(1)
  steps = search.steps
  job = search.position
  match interlude {
    :nothing => {}
    :estimate => _ = search.estimate(3, edit rng)
    :split => expect search.split() is none
    :resume => search = Search.resume(search.stop(), job)
    :resume_from_json => search = Search.resume(search.stop(), reread(job, :json))
    :resume_from_bytes => search = Search.resume(search.stop(), reread(job, :bytes))
  }

  steps - search.steps
}
