test "a description is told from a proper name" {
  descriptions = ["The Lodger Edmund", "Tom the ferryman", "Edmund’s nurse"]
  proper = ["Maxim de Winter", "Kim Jin-soo", "Tess d’Urberville", "Tom, the ferryman"]
  expect descriptions.all(text => Name(text).is_description())
  expect not proper.any(text => Name(text).is_description())
}
