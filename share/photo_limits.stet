// What a report's photos may be.

pub const most_per_report = 4

pub const not_a_picture = "That file isn't a picture."

pub fn too_many() -> Text { "A report can have up to {most_per_report} photos. Remove one first." }
