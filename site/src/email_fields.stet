// The fields for an email address. The browser's own test of one is never used, for two reasons:
// - An earlier account's address may have an accent, which it would refuse.
// - A new address has to reach the server just as it was typed. With type="email", a browser may
//   respell a domain in ASCII before the server can refuse it, or refuse an accent in words of its
//   own.
import calls
import ./layout { Field }

// For signing in, and for asking for a link. Its form needs `novalidate`.
pub view AccountAddressField(...input) {
  <Field label="Email" name="email" type="email" required .../>
}

// A request for a link succeeds whatever it's given, so its form calls this in place of the
// browser's test. Signing in needn't, since the server refuses a wrong address.
pub fn check_is_address(typed: Str) {
  if not typed.has('@') {
    fail calls.invalid("Enter an email address.", field: "email")
  }
}

// For joining and inviting. This is plain text, with an address's keyboard.
pub view NewAddressField(label: Str, ...input) {
  <Field
    label={label}
    name="email"
    inputmode="email"
    autocapitalize="none"
    spellcheck="false"
    required
    ...
  />
}
