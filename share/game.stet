// The terms of the game, which the server and the page both use.

pub const min_players = 2
pub const max_players = 5
