// All that the villager has told the page: where her roof is, and what she sees from it.
import json { Json }
import ./network { Relay }
import ./obstacle { Kind, Obstacle }
import ./plan { Spot }
import ./roof { Roof, RoofHeight, is_free }

pub data Sighting is Json { toward: Relay, obstacle: Obstacle }
pub data Question is Json { toward: Relay, kind: Kind }

pub type Survey {
  pub readonly roof: Roof,
  pub readonly sightings: List<Sighting>,
  // The questions to which she has said "that's all". Silence never counts as a clear line.
  pub readonly answered: List<Question>,
}
  // Every obstacle is between the roof and its relay.
  claim every it in @sightings { it.obstacle.distance < @roof.distance_to(it.toward) }
  // What was seen from one roof is never used for another, whichever method moves it.
  claim every method {
    @roof.spot == old @roof.spot or (@sightings.is_empty() and @answered.is_empty())
  }

pub Survey is Json

pub fn Survey.new(roof: Roof) -> Survey {
  claim result.roof == roof and not result.has_answers()

  Survey { roof, sightings: [], answered: [] }
}

pub fn Survey.has_answers(self) -> Bool {
  claim result == (@sightings.size + @answered.size > 0)

  not @sightings.is_empty() or not @answered.is_empty()
}

pub fn Survey.obstacles_toward(self, relay: Relay) -> List<Obstacle> {
  claim every it in @sightings {
    if it.toward == relay { result.has(it.obstacle) }
  }

  claim every it in result { @sightings.has(Sighting { toward: relay, obstacle: it }) }

  @sightings.filter(it => it.toward == relay).map(it => it.obstacle)
}

// The first kind of obstacle that she hasn't finished telling about.
pub fn Survey.next_question(self, relay: Relay) -> Kind? {
  claim (result is none) == every kind: Kind { @answered.has(Question { toward: relay, kind }) }
  claim if result is some(next) {
    not @answered.has(Question { toward: relay, kind: next }) and every kind: Kind {
      if Int(kind) < Int(next) { @answered.has(Question { toward: relay, kind }) }
    }
  }

  Kind.all.first_where(kind => not @answered.has(Question { toward: relay, kind }))
}

// A relay's own site is refused.
pub fn Survey.move_roof(edit self, spot: Spot) {
  // What was seen from one roof is never used for another.
  claim identical(self, old self) or (@roof.spot == spot and not @has_answers())
  claim if is_free(spot) { @roof.spot == spot }
  claim if spot == old @roof.spot or not is_free(spot) { identical(self, old self) }
  claim @roof.height == old @roof.height

  if spot == @roof.spot or not is_free(spot) { return }

  // allow(slow-guard): There are only eight relays.
  self = Survey(Roof { spot, height: @roof.height })
}

// Obstacles are measured from their own ground, so the answers still hold.
pub fn Survey.set_roof_height(edit self, height: RoofHeight) {
  claim @sightings == old @sightings and @answered == old @answered
  claim @roof.height == height and @roof.spot == old @roof.spot

  @roof.height = height  // allow(slow-guard): There are only eight relays.
}

// The survey once her roof has this place and this height.
pub fn Survey.with_roof(take self, to: Roof) -> Survey {
  claim result.roof == to
  claim if to.spot == old @roof.spot {
    result.sightings == old @sightings and result.answered == old @answered
  } else {
    not result.has_answers()
  }

  @move_roof(to.spot)
  @set_roof_height(to.height)
  self
}

// An obstacle that's at or beyond the relay is refused, and one that's there already isn't
// repeated.
pub fn Survey.add(edit self, sighting: Sighting) {
  spec fits = sighting.obstacle.distance < (old @roof).distance_to(sighting.toward)
  claim if fits and not (old @sightings).has(sighting) {
    @sightings == old @sightings + [sighting]
  } else {
    @sightings == old @sightings
  }

  claim @roof == old @roof and @answered == old @answered

  if sighting.obstacle.distance >= @roof.distance_to(sighting.toward) { return }
  if not @sightings.has(sighting) { @sightings.push(sighting) }
}

pub fn Survey.remove(edit self, sighting: Sighting) {
  claim @sightings == (old @sightings).filter(it => it != sighting)
  claim @roof == old @roof and @answered == old @answered

  @sightings.retain(it => it != sighting)
}

pub fn Survey.finish(edit self, question: Question) {
  claim every it: Question {
    @answered.has(it) == (it == question or (old @answered).has(it))
  }

  claim @roof == old @roof and @sightings == old @sightings

  if not @answered.has(question) { @answered.push(question) }
}

pub fn Survey.reopen(edit self, question: Question) {
  claim every it: Question {
    @answered.has(it) == (it != question and (old @answered).has(it))
  }

  claim @roof == old @roof and @sightings == old @sightings

  @answered.retain(it => it != question)
}
