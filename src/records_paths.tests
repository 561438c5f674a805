// Where the tests keep the records. The path is spelled out, so that a change in the game's shows.
pub const state_home = "/state"
pub const records_folder = "/state/meet-in-the-middle"
pub const records_path = "/state/meet-in-the-middle/records.json"
