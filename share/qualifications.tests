test "a mentor or a lead is always a keeper" {
  all_three = Qualifications {}.changed(:mentor, true).changed(:lead, true)
  expect all_three == Qualifications { is_keeper: true, is_mentor: true, is_lead: true }
  expect all_three.changed(:keeper, true) == all_three
  expect all_three.changed(:mentor, false) == Qualifications { is_keeper: true, is_lead: true }
  expect all_three.changed(:keeper, false) == Qualifications {}
}
