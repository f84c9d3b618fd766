// The bands of nomads, and the one shape for anything that each of them has.

pub table Band | label: Str {
  larks        | "Larks"
  herons       | "Herons"
}

pub fn Band.other(self) -> Band {
  claim result != self

  if self == :larks { :herons } else { :larks }
}

// Every world has the Larks, who are just "the nomads" while they're alone. Some have the Herons.
pub data ByBand<T> { larks: T, herons: T? = none }

// The bands that are there, the Larks first.
pub fn ByBand.bands<T>(self) -> List<Band> {
  if @herons is none { [:larks] } else { [:larks, :herons] }
}

pub fn ByBand.get<T>(self, band: Band) -> read T? {
  match band {
    :larks => @larks
    :herons => @herons
  }
}

pub fn ByBand.of<T>(self, band: Band) -> read T {
  @get(band) else panic("the Herons aren't in this world")
}

pub fn ByBand.has<T: Equal>(self, value: T) -> Bool {
  claim result == any band: Band { @get(band) == value }

  @larks == value or @herons == value
}

pub fn ByBand.map<T, R>(self, convert: fn(T) -> R) -> ByBand<R> {
  ByBand { larks: convert(@larks), herons: @herons.map(convert) }
}

pub fn ByBand.list<T: Copy>(self) -> List<T> { @bands().map(band => @of(band)) }

test "the Herons are only listed where they are, and after the Larks" {
  (alone, both) = (ByBand { larks: 52 }, ByBand { larks: 52, herons: 7 })
  expect alone.bands() == [:larks] and alone.list() == [52] and alone.get(:herons) is none
  expect both.bands() == [:larks, :herons] and both.map(camp => camp + 1).list() == [53, 8]
}
