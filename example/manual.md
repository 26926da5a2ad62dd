# The cart

The subtotal adds up the items:

```python
total = 0
for item in items:
    total += item.price * item.qty
```

Express shipping costs double:

```python
def shipping(weight, express):
    cost = 400 + 50 * weight
    if express:
        cost *= 2
    return cost
```
