// Reads the logbook back from the browser's storage.
import json
import ./logbook { Logbook }

pub fn read_logbook(text: Str) -> Logbook? { json.try_decode<Logbook>(text) }
