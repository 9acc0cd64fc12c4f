// Replays a field book through the older C module, as the office used to key it in. old_module.c
// answers the port.
import ./book { Entry }
import ./measures { Length, Position }

// What the module did with one entry, and what its globals held afterward.
pub data Step {
  // It couldn't use the entry's station or backsight, and carried on with the one that it had.
  was_ignored: Bool,
  stored: Position?,
  station: Position,
  zero_azimuth: F64,
  height: Length,
  target: Length,
}

pub port OldModule {
  // Each call starts the module afresh. It has no checks or corrections, so it skips them. It
  // takes a struck shot as it does any other.
  replay(entries: [Entry]) readonly -> List<Step>
    guarded claim result.size == entries.size
}
