// Listens to streaming music, and announces its beats slightly ahead of time.

// A panic would end the player's process.
must not panic

import ./core/announcer
import ./core/settings

pub type Event = announcer.Event
pub type Settings = settings.Settings
