// How far the cut may be from artwork as it's drawn, and why that keeps the two promises below.
// Every length here is in hundredths of a mm. The sums are tested, but that the code keeps to each
// term is argued only in these comments, and tried by test/artwork.py and test/joins.py.

// The cut is within 0.02 mm of the drawing.
const promised_accuracy = 2.0

// Material that's drawn 0.04 mm thick is kept.
const promised_thickness = 4.0

// ---- What moves an edge

// The pen splits a curve into stretches that stray this far at most from the line between their
// ends. A part of a stretch strays by the square of its share of that.
pub const bulge = 1.0

// A stretch is kept as a cubic, and distances are measured to this many chords of that.
pub const chords_per_stretch = 8

// The cubic is this near to any arc, and the chords are this near to the cubic.
const cubic_error = 0.02
const chord_error = 0.02
const curve_error = cubic_error + chord_error

// A corner is rounded to whole units, which moves it by up to half a unit's diagonal.
const rounding = 0.71

// Stretches that come this near are taken to meet, since a file's own numbers are rounded too. Both
// are then pinned to one corner, which may be this far to the side of either.
pub const touching = 0.5

// A pin that's this near its curve is on it, as nearly as the chords can tell. If any is further,
// no edge spans more than this share of the stretch.
pub const on_curve = curve_error
pub const max_share = 0.5

// A sliver's third corner is the nearest to the middle of its edge that isn't in line with that. At
// worst, it's one unit across and half a unit along. Its other edges span half a stretch at most.
const sliver_corner = 1.12

// The cutting file rounds to thousandths of a mm, or tenths of a unit.
const printing = 0.08

// ---- Why the cut is within 0.02 mm

// An edge is as far from the drawing as its ends are, plus the bulge between them. These come to
// 1.75, 1.46 and 1.46.
const plain_shift = on_curve + rounding + bulge
const pinned_shift = touching + rounding + bulge * max_share * max_share
const sliver_shift = max(sliver_corner, touching + rounding) + bulge * 0.5 * 0.5

// So no edge moves further than this, which is 1.79.
const max_shift = max(plain_shift, max(pinned_shift, sliver_shift)) + curve_error

expect max_shift + printing < promised_accuracy

// ---- Why material 0.04 mm thick is kept

// Its two sides can't meet, even if both move inward.
expect 2.0 * (max_shift + printing) < promised_thickness

// An island is cut away as a speck if each spot that's tried in it is this near to a drawn edge.
// That takes in all the material that rounding can add.
pub const always_thin = 1.8

expect max_shift < always_thin

// Each spot vouches for a band, which reaches this far beside that edge and this far past its ends.
pub const band_side = 1.9
pub const band_end = 0.45

// A band goes beyond its spot, so the search gets on. But it stops at 1.993 from the drawing, so it
// never covers the middle of thick material, or anything that has to be cut just as it's drawn.
const band_reach = band_side.hypot(band_end) + curve_error

expect always_thin < band_side
expect band_reach < promised_thickness / 2.0 and band_reach < promised_accuracy

// ---- Shortcuts, which add nothing to those sums

// An island with more area than this for each unit of its border is kept without a search. That's
// twice a band's whole width.
pub const broad_depth = 4.0 * band_side

// Two stretches can't meet if the lines between their ends are further apart than this.
pub const clear_gap = 2.0 * bulge + touching

// Two that cross need no pin if each reaches this far past the other, since they still cross when
// both have moved. The sine of their angle has to be over `steep_sine` too, or a corner of material
// between them might be drawn out into a hairline.
pub const plain_overshoot = 2.0 * promised_accuracy
pub const steep_sine = 0.25

// Points that are this near a line are taken to be on it.
pub const noise = 0.001
