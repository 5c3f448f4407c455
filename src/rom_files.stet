// The names of a ROM's two files, and the scratch names that they have on the way into a folder.

import ./asset_name { scratch_prefix }

pub const image_name = "rom.bin"
pub const table_name = "assets.inc"

// `pack` refuses names like these, so what a crash leaves can't end up in a cartridge.
pub const new_image_name = "{scratch_prefix}new-rom.bin"
pub const new_table_name = "{scratch_prefix}new-assets.inc"

// While a folder has no rom.bin, this file counts as one. It's either an earlier rom.bin that has
// been set aside, or the folder's first one, which is still waiting for its assets.inc.
pub const stand_in_name = "{scratch_prefix}old-rom.bin"

pub const scratch_names: List<Text> = [new_image_name, new_table_name, stand_in_name]
