// What the forms have in common.
import ../rules/logbook { Logbook }
import ./typed { Problem }

// A form's fields as she has typed them. A draft that replaces a part of the log keeps what it was
// `opened` on, and is refused if the log no longer has that.
pub trait Draft: Copy + Owned { save(self, edit log: Logbook) fails Problem uses nothing }

// Settings tells a field that can't be read, which she can put right, from a save that's refused.
pub trait SettingsDraft: Draft { check_fields(self) fails Problem uses nothing }
