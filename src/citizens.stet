// How citizens make up their minds. All that they know is a Scene, which has hats in it but no
// heads, so they can't treat two wearers of a hat differently.
import ./calendar { Time }
import ./hats { Hat }
import ./places { Place }

pub type Posture = worn | lying | tumbling

pub data Sighting { place: Place, posture: Posture }

// There's a sighting for each hat, in the order of Hat.all.
pub data Scene { now: Time, sightings: List<Sighting> }

fn Scene.sighting(self, hat: Hat) -> Sighting { @sightings[Int(hat)] }

// The stops on a hat's daily round, at each of which it spends an equal part of the day.
table round(hat: Hat) -> [Place; 4] {
  :crown  => [:palace, :market, :chapel, :palace]
  :wig    => [:court, :palace, :court, :tavern]
  :mitre  => [:chapel, :bakery, :chapel, :meadow]
  :cone   => [:tower, :meadow, :market, :tower]
  :helmet => [:market, :court, :bakery, :tavern]
  :toque  => [:bakery, :market, :bakery, :palace]
  :hood   => [:tavern, :market, :palace, :tavern]
  :bonnet => [:market, :bakery, :chapel, :tavern]
  :cap    => [:tavern, :palace, :market, :tavern]
  :straw  => [:meadow, :market, :meadow, :tavern]
}

pub fn stop_on_round(hat: Hat, time: Time) -> Place {
  stops = round(hat)
  stops[calendar.hours_since_dawn(time) * stops.size / calendar.hours_per_day]
}

// Where the citizen who is under this hat goes as the hour ends.
pub fn errand(scene: Scene, hat: Hat) -> Place { stop_on_round(hat, scene.now + 1) }

// A bareheaded citizen goes for the grandest hat that's free, and only runs if they have to.
pub fn hat_to_fetch(scene: Scene) -> Hat? {
  Hat.all.first_where(hat => scene.sighting(hat).posture is :lying)
    else Hat.all.first_where(hat => scene.sighting(hat).posture is :tumbling)
}
