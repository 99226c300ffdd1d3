// Divides blocks into lots. These are only proposals, which town.stet checks before it builds.
//
// Each building's lot is the ground that's nearer to it than to any other, which gives square
// fences along a street and mitered ones at a corner. Start reading here, and then follow the
// steps: houses.stet spaces the houses, strays.stet finds gates for the landmarks that are out of
// step with them, plots.stet gives each building its ground, and fences.stet parts the neighbors.
// All their measurements are in lot_sizes.stet.
import ./blocks { Block }
import ./ground { Ground }
import ./houses
import ./landmarks { Landmark, LandmarkKind }
import ./mat { Point }
import ./network { Address, Network }
import ./plots { Plot }
import ./shapes
import ./strays
import ./track { Pose }
import ./vector { Vector }

// The house's heading is the way that its front door faces.
pub data Lot { address: Address, house: Pose, corners: List<Point>, landmark: LandmarkKind? }

pub fn Lot.has(self, place: Vector) -> Bool {
  shapes.contains(@corners.map(corner => corner.vector()), place)
}

pub fn propose(
  network: Network,
  blocks: [Block],
  ground: Ground,
  wanted: [Landmark] = [],
) -> List<Lot> {
  claim every lot in result { is_as_wanted(lot, wanted) }

  all = with_landmarks(houses.spaced(network, blocks, ground), wanted, network, ground)
  sites = all.map(plot => plot.site())
  all.map(plot => Lot {
    address: plot.address,
    house: plot.house,
    corners: plot.corners(sites, ground),
    landmark: plot.landmark,
  })
}

// A landmark takes over the house that's in exactly its place. If there's none, it's a stray, and
// the ordinary houses that would crowd it are left out. Another landmark is kept, and the fence
// between the two is moved instead.
fn with_landmarks(
  take spaced: List<Plot>,
  wanted: [Landmark],
  network: Network,
  ground: Ground,
) -> List<Plot> {
  claim every plot in result {
    plot.landmark is none or any it in wanted {
      it.kind == plot.landmark and (it.house == plot.house or identical(it.house, plot.house))
    }
  }

  for edit plot in spaced {
    plot.landmark = wanted.first_where(it => it.house == plot.house)?.kind
  }

  stray_plots = strays.plots_for(wanted, spaced, network, ground)
  spaced.retain(
    plot => plot.landmark is not none or not stray_plots.any(it => strays.is_crowded_by(it, plot))
  )

  spaced + stray_plots
}

// If the lot has a landmark, it's one of these, in exactly its place and facing exactly its way.
pub spec fn is_as_wanted(lot: Lot, wanted: [Landmark]) -> Bool {
  kind = lot.landmark else return true
  any it in wanted {
    it.kind == kind and (it.house == lot.house or identical(it.house, lot.house))
  }
}
