// The vapor that the source offers each cell. It comes in slow clouds, so that hills take turns to
// gain ground on each other, and a person can add puffs of their own.
import graphics { Grid }
import math { tau }
import shading { Vec2, direction, exp, noise }
import ./places
import ./rules/atoms { Supply, Vapor, max_vapor, per_percent }
import ./rules/lattice { Extent, Site }

// The clouds make the vapor up to this much richer or leaner than the supply.
const cloudiness: F32 = 0.2
const cloud_size: F32 = 110

// They drift around a wide circle in an hour, so that their place never outgrows an F32.
const ticks_per_circuit = 216_000
const circuit_radius: F32 = 1100

pub const puff_radius: F32 = 22
const puff_strength: F32 = 0.9
const puff_ticks: F32 = 400

// `puffed` is the extra vapor that's left from puffs, as a fraction of the supply. `supply` is the
// one that the offer was worked out for.
pub type Weather {
  pub readonly offered: Grid<Vapor>,
  pub readonly has_clouds: Bool = true,
  pub readonly supply: Supply? = none,
  puffed: Grid<F32>,
  ticks: Int = 0,
}

pub fn Weather.new(extent: Extent) -> Weather {
  Weather {
    offered: Grid.filled(extent.columns, extent.rows, Vapor(0)),
    puffed: Grid.filled(extent.columns, extent.rows, F32(0)),
  }
}

pub fn Weather.puff(edit self, at: Vec2) {
  @puffed.update((column, row, edit extra) => {
    away = (places.of_site(Site.of_cell(column, row)) - at) / puff_radius
    extra = max(extra, puff_strength * exp(-away.length_squared()))
  })
}

// Moves on by some ticks.
pub fn Weather.drift(edit self, ticks: u8, supply: Supply) {
  @ticks = (@ticks + ticks) % ticks_per_circuit
  fading = exp(-F32(ticks) / puff_ticks)
  @puffed.update((_, _, edit extra) => { extra *= fading })
  @offer(supply)
}

// The switch takes effect at once, and so does the slider under a clear sky. Under clouds, a new
// supply comes with the next drift.
pub fn Weather.follow(edit self, supply: Supply, has_clouds: Bool) {
  if has_clouds == @has_clouds and (has_clouds or @supply == supply) { return }
  @has_clouds = has_clouds
  @offer(supply)
}

fn Weather.offer(edit self, supply: Supply) {
  @supply = supply
  wind = direction(F32(@ticks) / ticks_per_circuit * tau) * circuit_radius
  @offered.update((column, row, edit vapor) => {
    cloud = noise((places.of_site(Site.of_cell(column, row)) + wind) / cloud_size) * 2 - 1
    richness = 1 + (if @has_clouds { cloud } else { 0 }) * cloudiness + @puffed.at(column, row)
    vapor = (F32(supply * per_percent) * richness).to_int_clamped(0, max_vapor)
  })
}
