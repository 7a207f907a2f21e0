// The first rule, as a user would state it. It speaks only of bright pixels and of sources, so it
// doesn't depend on how patches are found. Nothing here is ever run.
import ./deblend { Fraction }
import ./detect { Patch, appearances, bright_patches, is_connected, touches }
import ./field { Field }
import ./grid { Pixel, are_adjacent }
import ./sources { find_sources, owner_count }

// Whether the pixels are a connected group of at least `min_area` different bright ones.
pub spec fn is_detection(field: Field, min_area: Int, group: [Pixel]) -> Bool {
  group.size >= min_area
    and group.all_distinct(pixel => pixel)
    and is_connected(group)
    and every pixel in group { field.is_bright(pixel) }
}

pub proof fn a_detected_pixel_has_one_source(
  field: Field,
  min_area: Int,
  min_dip: Fraction,
  group: [Pixel],
) {
  require is_detection(field, min_area, group)
  claim if find_sources(field, min_area, min_dip) returns sources {
    every pixel in group { owner_count(sources, pixel) == 1 }
  }

  if group.size > 0 and bright_patches(field) returns patches {
    prove appearances(patches, group[0]) == 1
    if patches.first_where(patch => patch.has(group[0])) is some(home) {
      group_is_within(field, group, home, group.size)
      pigeonhole(group, pixel => pixel, home)
    }
  }
}

pub proof fn no_other_pixel_has_a_source(
  field: Field,
  min_area: Int,
  min_dip: Fraction,
  pixel: Pixel,
) {
  claim if owner_count(find_sources(field, min_area, min_dip), pixel) != 0 {
    any group: Patch { is_detection(field, min_area, group) and group.has(pixel) }
  }

  patches = bright_patches(field)
  if patches.first_where(patch => patch.size >= min_area and patch.has(pixel)) is some(home) {
    // The pixel's own patch is the group that the claim asks for.
    prove every each in home { field.is_bright(each) }
    has_no_repeats(home)
  }
}

// A patch that has the first pixel of a connected group has the first `count` of them.
proof fn group_is_within(field: Field, group: [Pixel], patch: [Pixel], count: Int) {
  require 1 <= count <= group.size, patch.has(group[0]), is_connected(group)
  require every pixel in group { field.is_bright(pixel) }
  require every other: Pixel {
    if touches(patch, other) and field.is_bright(other) { patch.has(other) }
  }

  claim every at in 0..count { patch.has(group[at]) }

  if count > 1 { group_is_within(field, group, patch, count - 1) }
}

proof fn has_no_repeats(pixels: [Pixel]) {
  require every pixel: Pixel { pixels.count_of(pixel) <= 1 }
  claim pixels.all_distinct(pixel => pixel)
}
