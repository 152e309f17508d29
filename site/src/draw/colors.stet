// The colors that mean the same thing in every picture.

// style.css has each of these too, by the same name.
pub const corner = "#ffd166"
pub const near_miss = "#ff7d9c"
pub const path = "#5eead4"
pub const call = "#c4b0ff"
pub const too_late = "#a3a7b0"
pub const text = "#eef1fb"
pub const quiet = "#9aa5c7"

// The screensaver's black, which is darker than the page's backdrop.
pub const night = "#070a14"
