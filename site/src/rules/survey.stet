// All that the villager has told the page: where her roof is, and what she sees from it.
import json { Json }
import ./network { Relay }
import ./obstacle { Kind, Obstacle }
import ./plan { Spot }
import ./roof { Roof, RoofHeight, is_free }

pub data Sighting is Json { toward: Relay, obstacle: Obstacle }
pub data Question is Json { toward: Relay, kind: Kind }

pub type Survey {
  pub readonly roof: Roof,
  pub readonly sightings: List<Sighting>,
  // The questions to which she has said "that's all". Silence never counts as a clear line.
  pub readonly answered: List<Question>,
}
  // Every obstacle is between the roof and its relay.
  claim every it in @sightings { it.obstacle.distance < @roof.distance_to(it.toward) }

pub Survey is Json

pub fn Survey.new(roof: Roof) -> Survey { Survey { roof, sightings: [], answered: [] } }

pub fn Survey.has_answers(self) -> Bool { not @sightings.is_empty() or not @answered.is_empty() }

pub fn Survey.obstacles_toward(self, relay: Relay) -> List<Obstacle> {
  claim every it in @sightings {
    if it.toward == relay { result.has(it.obstacle) }
  }

  claim every it in result { @sightings.has(Sighting { toward: relay, obstacle: it }) }

  @sightings.filter(it => it.toward == relay).map(it => it.obstacle)
}

// The first kind of obstacle that she hasn't finished telling about.
pub fn Survey.next_question(self, relay: Relay) -> Kind? {
  claim (result is none) == every kind: Kind { @answered.has(Question { toward: relay, kind }) }

  Kind.all.first_where(kind => not @answered.has(Question { toward: relay, kind }))
}

// A relay's own site is refused.
pub fn Survey.move_roof(edit self, spot: Spot) {
  // What was seen from one roof is never used for another.
  claim identical(self, old self) or (@roof.spot == spot and not @has_answers())
  claim if is_free(spot) { @roof.spot == spot }

  if spot == @roof.spot or not is_free(spot) { return }

  // allow(slow-guard): There are only eight relays.
  self = Survey(Roof { spot, height: @roof.height })
}

// Obstacles are measured from their own ground, so the answers still hold.
pub fn Survey.set_roof_height(edit self, height: RoofHeight) {
  claim @sightings == old @sightings and @answered == old @answered

  @roof.height = height  // allow(slow-guard): There are only eight relays.
}

// An obstacle that's at or beyond the relay is refused, and one that's there already isn't
// repeated.
pub fn Survey.add(edit self, sighting: Sighting) {
  claim if sighting.obstacle.distance < @roof.distance_to(sighting.toward) {
    @sightings.has(sighting)
  }

  claim every it in old @sightings { @sightings.has(it) }

  if sighting.obstacle.distance >= @roof.distance_to(sighting.toward) { return }
  if not @sightings.has(sighting) { @sightings.push(sighting) }
}

pub fn Survey.remove(edit self, sighting: Sighting) {
  claim @sightings == (old @sightings).filter(it => it != sighting)

  @sightings.retain(it => it != sighting)
}

pub fn Survey.finish(edit self, question: Question) {
  if not @answered.has(question) { @answered.push(question) }
}

pub fn Survey.reopen(edit self, question: Question) { @answered.retain(it => it != question) }
