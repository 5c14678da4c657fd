// The browser's files, which outlast a crash and may fill the device.

// Storage couldn't be read or written. A later try may work.
pub data Refused {}

// Each file comes with its key.
pub fn list(folder: Str) -> List<(Text, File)> { await Storage.files(folder) else fail Refused {} }

// There's a limit because Chromium never answers a read of a file that has been emptied on disk.
pub fn contents(file: File, limit: Duration) -> List<u8>? {
  await race(
    () => await Files.read_bytes(file),
    () => {
      await sleep(limit)
      none
    },
  )
}

// Whether these files can all be read. This may never answer, so don't hold a lock meanwhile.
pub fn can_read(keys: [Text]) -> Bool {
  answers = await all_of(keys, key => {
    await Storage.get_file(key) is :found(file) and await Files.read_bytes(file) is not none
  })

  not answers.has(false)
}

pub fn store_json(key: Str, text: Str) {
  await store(key, Files.from_bytes("card.json", "application/json", text))
}

// Storing none removes the file.
pub fn store(key: Str, file: File?) {
  if not await Storage.set_file(key, file) { fail Refused {} }
}
