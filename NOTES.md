# Notes

## Open questions
- **Which way does the quality ranking run?** The spec doesn't say. Here a lower rank is better, as
  in "first choice", and between equal clocks the lower identity wins.
- **May devices follow one another in a circle for a moment?** The spec only forbids staying in one.
  Here a circle never forms at all. The price is that a restarted device stays on its own clock for
  one announcement lifetime before it follows anyone.

## Rules that must always hold
1. Once things settle, every device in a connected segment names the same reference.
2. That reference has the best quality in the segment, and permanent identity decides between equals.
3. Once things settle, each device follows its reference along a shortest path.
4. An expired announcement never puts a clock back in control, however late it arrives and however
   often it's relayed.
5. Devices never follow one another in a circle.
6. The same layout and seed always give the same report, and it never calls a wrong state settled.
