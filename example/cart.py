def subtotal(xs):
    t = 0
    for x in xs:
        t += x.price * x.qty  # in cents
    return t


def shipping(w, fast):
    c = 400 + 50 * w
    if fast and w < 30:
        c *= 2
    return c
