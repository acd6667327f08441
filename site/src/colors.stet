// The colors that servers and groups are drawn in.

// The style sheet has a class for each, from `server-0` up.
const color_count = 6

// They come round again once they've all been used.
pub fn color_at(position: Int) -> Int { position % color_count }
