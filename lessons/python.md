# Python basics

## stars
Write an expression for 6 times 7.

## fares
What does this print?
```python
def fare(km, is_peak):
    total = 50
    if km > 5:
        total += (km - 5) * 10
        if is_peak:
            total *= 2
    return total

print(fare(8, True))
```
- 80
- 160
- 110

## remainder
What is 12 % 4?
