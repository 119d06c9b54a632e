import ./samples { date, keys_of, master, master_records }

test "a dataset can't be made with a reference that leads outside it" {
  without_order = master_records().filter(each => each.key != "order-1")
  expect Dataset.of(date("2024-03-10"), without_order) is none
  expect Dataset.of(date("2024-03-10"), master_records().reversed()) == master()
}

test "a slice has what its records require, and not what requires them" {
  expect keys_of(master().slice(["case-1"])) == "case-1 customer-acme invoice-1 order-1"
  expect keys_of(master().slice(["order-2", "order-1", "order-2"]))
    == "customer-acme order-1 order-2"
  expect keys_of(master().slice([])) == ""
  expect master().slice(["order-1", "order-9"]) fails NoSuchRecord {}
}

test "a dataset moves forward or back, and an invoice stays ten days overdue" {
  expect master().moved_to(date("2027-03-01")).records["invoice-1"].due_on == date("2027-02-19")
  expect master().moved_to(date("2001-01-05")).records["invoice-1"].due_on == date("2000-12-26")
}
