// A tab that's open during a deploy goes on running the old page. The server keeps answering it if
// a reply has only gained a field, and makes it reload if one of the reply's names has gone.

// This goes in each reply that someone decides on or trusts. When such a reply gains something that
// has to be drawn, even deep inside, raise the number in this field's name. Otherwise an open tab
// could approve, issue or confirm what it has never shown.
pub data PageVersion { version_1: Bool = true }
