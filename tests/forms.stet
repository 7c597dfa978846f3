// Saves and loads a registry in either form. The scripts in test/ use this too, so it isn't a
// .tests file.

import bytes
import deletion { Registry }
import json

pub type Form = json | bytes

pub data UnreadableBytes {}

pub fn Form.load(self, saved: [u8]) -> Registry {
  match self {
    :json => json.decode_strict<Registry>(saved)
    :bytes => bytes.try_decode<Registry>(saved) else fail UnreadableBytes {}
  }
}

// Returns what a restart would make of a registry.
pub fn Form.reload(self, registry: Registry) -> Registry {
  match self {
    :json => @load(json.encode(registry))
    :bytes => @load(bytes.encode(registry))
  }
}
