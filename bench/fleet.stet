// Makes up the phones and jobs of a testing lab, for the benchmarks.
import dispatcher { Features }
import random
import ./caller { Order }

// - `usual`: a job needs up to four features of some phone.
// - `skewed`: the same, but half of the jobs are modeled on a sixteenth of the phones.
// - `fussy`: a job needs up to twelve features.
// - `drifting`: no phone is like the one that it replaces, which strands many jobs.
// - `restless`: a phone is replaced after every other job.
pub table Mix | most_needs: Size | jobs_per_replacement: Size | new_model_chance: F64 {
  usual       | 4                | 1000                       | 0.05
  skewed      | 4                | 1000                       | 0.05
  fussy       | 12               | 1000                       | 0.05
  drifting    | 4                | 1000                       | 1.0
  restless    | 4                | 2                          | 0.001
}

pub data Wish { numbers: [Size; 12] = [0; 12], count: Size = 0 }

// A job, and what its owner does with it. It's plain, so that making one doesn't allocate.
pub data Arrival { first: Wish, second: Wish?, is_canceled: Bool, is_asked: Bool }

pub fn Wish.features(self) -> Features { Features.of(@numbers[..@count]) }

pub inline fn Arrival.order(self) -> Order {
  Order { first: @first.features(), second: @second.map(wish => wish.features()) }
}

fn Wish.of(numbers: [Size]) -> Wish {
  var wish = Wish { count: numbers.size }
  wish.numbers[..numbers.size].copy_from(numbers)
  wish
}

pub type Fleet {
  pub readonly mix: Mix,
  pub readonly models: List<List<Size>> = [],  // Each phone's features.
  commonest_first: List<Size>,
  rng: random.Rng = random.new(1),
}

pub fn Fleet.new(phones: Size, features: Size, mix: Mix) -> Fleet {
  var fleet = Fleet { mix, commonest_first: List.filled_by(features, number => number) }
  fleet.rng.shuffle(edit fleet.commonest_first)
  fleet.models.grow_to(phones, [])
  for phone in 0..phones { fleet.replace_model(phone) }
  fleet
}

// The commonest feature is on 98% of phones, and the rarest on one or two of them.
pub fn Fleet.replace_model(edit self, phone: Size) {
  ratio = (1.5 / F64(@models.size)).pow(1.0 / F64(@commonest_first.size - 1))
  var chance = 0.98
  @models[phone].clear()
  for feature in @commonest_first {
    if @rng.chance(chance) { @models[phone].push(feature) }
    chance *= ratio
  }
}

pub fn Fleet.arrival(edit self) -> Arrival {
  Arrival {
    first: if @rng.chance(0.002) { @tall_wish() } else { @wish() },
    second: if @rng.chance(0.1) { @wish() } else { none },
    is_canceled: @rng.chance(0.05),
    is_asked: @rng.chance(0.1),
  }
}

fn Fleet.wish(edit self) -> Wish {
  is_favorite = @mix is :skewed and @rng.chance(0.5)
  @wish_for(@rng.below(if is_favorite { @models.size.ceil_div(16) } else { @models.size }))
}

pub fn Fleet.wish_for(edit self, phone: Size) -> Wish {
  count = min(@rng.below(@mix.most_needs + 1), @models[phone].size)
  Wish.of(@rng.sample(@models[phone], count))
}

// Hardly any phone has four of the rarer features.
fn Fleet.tall_wish(edit self) -> Wish {
  Wish.of(@rng.sample(@commonest_first[@commonest_first.size / 2..], 4))
}
