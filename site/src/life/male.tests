// These are the two halves of `Male.step`, so that a test can read his taste between them.

pub fn act(edit male: Male, edit grounds: Grounds, seconds: F32) { male.act(edit grounds, seconds) }

pub fn glance_if_due(edit male: Male, edit grounds: Grounds, seconds: F32) {
  male.glance_if_due(edit grounds, seconds)
}

pub fn is_glance_due(male: Male, seconds: F32) -> Bool { male.until_glance <= seconds }
