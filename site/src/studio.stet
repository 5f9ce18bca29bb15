// The design that's being worked on. It's saved in the browser at each change.
import storage
import ./art/design { Design }
import ./art/samples

live saved = storage.slot("design", samples.example())

pub live design: Design = @saved.value
pub live carton = @design.carton
pub live scheme = @design.scheme
pub live serial = @design.run.serial(0)
