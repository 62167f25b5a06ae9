// The part of the build order that can still change.

// A place in the whole sequence. The first car that the plant ever built is at 1.
pub type Position = Int where it >= 1

// The cars that aren't on the line yet. An item stands for one car, as its id or a fact about it.
pub data Plan<T> { upcoming: List<T> = [], held: List<T> = [] }

pub fn Plan.size(self) -> Int { @upcoming.size + @held.size }
