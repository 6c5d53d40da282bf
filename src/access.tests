// The right that a home's hub key would give.
pub fn hub_of(home: Str) -> Hub {
  Hub { viewer: Viewer { reader: private_rows.read_as(home) } }
}
