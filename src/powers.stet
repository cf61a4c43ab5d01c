// The one thing that each hat can do to another. A power's name is also its command.
import ./hats { Hat }

pub table Power | reaches_far: Bool | is_kind: Bool | summary: Str {
  order         | true              | false         | "make any hat owe you its wares, as in `order banquet`"
  pardon        | true              | true          | "end any hat's disgrace, and every grudge against it"
  bless         | false             | true          | "make a hat that's here safe from wind and thieves"
  conjure       | true              | false         | "send a gust after any hat"
  summon        | true              | false         | "make any hat appear at the Court in three hours"
  treat         | false             | true          | "give a bun to a hat that's here, so that it drops its grudges"
  pinch         | false             | false         | "swap with someone here, without asking"
  slander       | true              | false         | "turn everyone here against any hat"
  mock          | false             | false         | "bring a hat that's here down to rank 1 for a while"
  goose         | false             | false         | "have the goose chase someone here to the Meadow"
}

pub table of(hat: Hat) -> Power {
  :crown  => :order
  :wig    => :pardon
  :mitre  => :bless
  :cone   => :conjure
  :helmet => :summon
  :toque  => :treat
  :hood   => :pinch
  :bonnet => :slander
  :cap    => :mock
  :straw  => :goose
}

pub fn Power.hat(self) -> Hat {
  Hat.all.first_where(hat => of(hat) == self) else panic("each power belongs to a hat")
}

expect Power.all.map(power => of(power.hat())) == Power.all
