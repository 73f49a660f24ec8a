// The tests are in tests/, by topic, where they see only what a user would. These two helpers let
// tests/mirrors.tests set up what no user could.

// Changes what a mirror holds, so that a test can see where a sync writes.
pub fn overwrite_mirror(edit mirror: Mirror<Text>, take values: List<Text>) {
  mirror.items = values
}

// Leaves the array just two more versions to give out, and no followers.
pub fn use_up_versions(edit array: SectionedArray<Text, Char, Text>) {
  array.rounds = rounds.near_the_last_version()
}
