// The lake that's being played.
import ../lakes/voyage { Stop }
import ../search/survey { survey }

pub var logbook = survey(Stop.nursery.lake())
