// The captions that the page tests pick by. Each is named by its word in the address, unless that
// word has two captions.

pub const complete = "Lines, colors and background all show"
pub const on_white = "Lines and colors show, on plain white"
pub const background_missing = "My background has gone missing"
pub const lines_buried = "The lines are thin or gone"
pub const colors_solid = "The colors are solid"
pub const lines_on_white = "Lines on white, with no flat colors"
pub const scenery_only = "The character is gone"

pub const clean = "The color meets the line cleanly"
pub const fringe = "A pale fringe runs along the line"
pub const bleed = "The color runs past the line"
pub const fills_meet = "The colors meet, with no gaps"
pub const gaps = "There are gaps between the colors"

pub const contained = "They stay on the character"
pub const spilling = "They spill past the character"
pub const behind = "They’re only around the character"
pub const unseen = "They hardly show, or not at all"
pub const darker = "They darken it, and it shows through"
pub const opaque = "They cover it with one flat color"
pub const lighter = "They lighten it, and it shows through"
