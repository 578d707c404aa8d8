// The lake that's being played, and the eels on it.
import ../geometry/coast { Coast }
import ../lakes/voyage { Stop }
import ../play/school { School }
import ../search/survey { survey }

pub var logbook = survey(Stop.nursery.lake())
pub var school = School(:square)

pub live coast = Coast.of(@logbook.lake.shore)
