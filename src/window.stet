// The sizes of window that the screens are laid out for.

// The smallest window that has room for any memorial in full.
pub const min_columns = 80
pub const min_rows = 20

// A window this wide has room for the memorial beside the scroll.
pub const wide_columns = 120
