// What an application multicasts.

// A send is delivered as soon as its sender's order allows. A write also has a place in one order
// that all the members share, and isn't delivered until the group can no longer lose it.
pub type Kind = send | write

pub data Message { kind: Kind, text: Text }
