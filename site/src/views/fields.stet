// Fields that several parts of the page use.

// A name can't be blank, so clearing the field brings back the name that it had.
pub view NameField(name: Str, on.rename: Text, ...input) {
  <input
    maxlength="60"
    autocomplete="off"
    value={name}
    on.change={if not value.is_blank() { on.rename(value.trim()) }}
    ...
  />
}
