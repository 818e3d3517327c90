import ./file_path { FilePath }

pub fn path(text: Str) -> FilePath { FilePath.read(text) else panic("the test's path is valid") }
