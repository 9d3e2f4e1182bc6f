stet 56 sha384:658c0ceddce032c2ec93ad0d6c2df790ca35b82e3f3ce2910de0543e517042ed50e513aa28f6096ac7d51be6bb79e9c1

// The sites that the page may load from or send to. It checks each address against this as it runs (stet doc NEEDS, Pages).
limits site
  may connect to self
  // A screen can change a saved notebook only by way of the library, and so by Notebook.apply.
  only site/src/library may use storage.records, storage.slot, Storage
  // Only the copy for the files is put together from parts.
  only site/src/rules/sharing may use site/src/rules/notebook.Notebook.from_parts
  only site/src/rules/sharing may use site/src/rules/record.Record.from_parts

ui site/
