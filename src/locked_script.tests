// These pages, as if they had been read from a file.
pub fn as_read(pages: [Page]) -> LockedScript { LockedScript.of(StoredScript { pages }) }
