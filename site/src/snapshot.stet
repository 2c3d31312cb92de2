// What can be seen of a jar at one moment. The picture gets only this.
import shading { Vec2 }
import ./jar { Jar }
import ./motion/pouring { Stream }
import ./rules/dressing { Dressing }
import ./rules/grid { Place }

pub data Snapshot { depth: F32, agitation: F32, whisk_at: Vec2, twirl: F32, stream: Stream? }

pub fn Snapshot.of(jar: Jar) -> Snapshot {
  Snapshot {
    depth: jar.depth(),
    agitation: jar.agitation,
    whisk_at: jar.whisk.at,
    twirl: jar.whisk.twirl,
    stream: jar.stream,
  }
}

// A cell's content is in the top 16 bits, its coat in the next 4, and its loose grains in the rest.
pub data Cell { bits: u32 }

pub fn Cell.of(mix: Dressing, at: Place) -> Cell {
  Cell {
    bits: (u32(mix.contents[at]) << 16) | (u32(mix.coats[at]) << 12) | min(mix.loose[at], 0xfff),
  }
}

pub fn Cell.content(self) -> u32 { @bits >> 16 }

pub fn Cell.has_liquid(self) -> Bool { @content() != dressing.nothing }

pub fn Cell.is_oil(self) -> Bool { @content() >= dressing.first_droplet }

pub fn Cell.coat(self) -> F32 { F32((@bits >> 12) & 0xf) }

pub fn Cell.loose(self) -> F32 { F32(@bits & 0xfff) }
