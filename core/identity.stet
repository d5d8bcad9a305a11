// What tells one declared setting from another.

// Stands for one declared setting, whatever its type is. It has the setting's place in the order of
// declaration and the wording of its kind, so that another schema's setting seldom passes for it.
pub type AnySetting {
  pub readonly key: Text,
  internal readonly position: Size,
  internal readonly expected: Text,
}

internal fn AnySetting.new(key: Str, position: Size, expected: Str) -> AnySetting {
  AnySetting { key, position, expected }
}

// This isn't a method, since the package's users would be able to call that.
pub fn position_of(setting: AnySetting) -> Size { setting.position }
