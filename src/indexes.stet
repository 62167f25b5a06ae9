// How launched cars and requests are found by something other than their keys.
part of state

// The line grows for as long as the plant runs, so it's too long to search for a car.
pub data LineIndexes { car: store.Index<Text> }

pub LineIndexes is store.Indexes<Int, CarId> {
  fn add_keys(edit self, _position: Int, car: CarId) { @car.add(car) }
}

pub fn State.position_on_line(self, car: CarId) -> Int? {
  @line.all_with_key(it => it.car, car).keys().first()
}

// A request is found by its status, and by each party that it asks. "" stands for any. Once it's
// applied, it's also found by each car that it pulled, with the version that it made.
pub data RequestIndexes {
  party_and_status: store.Index<(Text, Text)>,
  pulled_car_and_version: store.Index<(Text, Int)>,
}

pub RequestIndexes is store.Indexes<Text, Review> {
  fn add_keys(edit self, _id: Text, review: Review) {
    for status in ["", review.status.word()] {
      @party_and_status.add(("", status))
      for ask in review.asks { @party_and_status.add((ask.impact.party, status)) }
    }

    :applied(version) = review.status else return
    for single in review.change.singles() {
      if single is :pull(pull) { @pulled_car_and_version.add((pull.car, version)) }
    }
  }
}

pub fn State.open_requests(self) -> List<(Text, Review)> {
  @requests.all_with_key(it => it.party_and_status, ("", "open")).to_list()
}

// Of the requests that have pulled the car, the one that was applied last.
pub fn State.last_pull(self, car: CarId) -> (Text, Review)? {
  @requests.all_by(it => it.pulled_car_and_version).under(car).reversed().limit(1).to_list().first()
}
