fn named(path: Text, names: [Str]) -> List<Size> { copy Scopes([path], names).named_by(path) }

test "a path names the sources that end with it, from the start of a name on" {
  names = ["minicart.py", "shop/cart.py", "cart.py", "cart.py/a", "/old/shop/cart.py", "cart.py"]
  expect named("cart.py", names) == [1, 2, 4, 5]
  expect named("shop/cart.py", names) == [1, 4]
  expect named("/old/shop/cart.py", names) == [4]
  for path in ["Cart.py", "art.py", "cart", "shop", "/cart.py", "./cart.py", "hop/cart.py"] {
    expect named(path, names).is_empty()
  }
}

expect named("", ["a", "a/", ""]).is_empty()
