# Notes

## Open questions for the owner
SPEC.md is a brief, so these were decided without you. Each says what the program does today.

1. **Is there a longest wait?** The brief gives only a minimum, but in a daily schedule every arrival
   would then connect with every departure. A wait counts up to `--max-wait`, 180 minutes by default.
2. **What if the supplied schedule already breaks a turnaround time or a runway limit?** It's refused,
   with a list of the short turns, and one crowded span for each limit. The program doesn't repair it.
3. **Do local passengers take seats?** A flight's `seats` are those open to connecting passengers, and
   a pair's demand is those who would travel through the hub. Demand to or from the hub is ignored.
4. **Are runway limits by the clock hour, or rolling?** Rolling, which is the stricter. They count only
   the flights supplied, so a limit has to be this airline's share of the runway.
5. **May a city pair lose its last connection?** Yes, if more passengers connect overall. It's reported.
6. **What does an aircraft fly tomorrow, if it ends its day away from where it began?** Its row's
   `next_day` says. Where that's blank, no overnight turnaround is kept for it, since none is known.
   A warning names it, because a wrong city or a misnamed column looks just the same.
7. **Is any gain worth a change?** Yes. Flights move even for one more passenger, once it's certain that the
   supplied schedule couldn't carry them. On a large airline, a gain of a few may be too small to be certain.
8. **Which day is a sequence on, if it begins near midnight?** The day of its first departure, and
   `next_day` always means the day after. So an aircraft that lands at 23:20, with a `next_day` that begins
   at 23:55, waits 24 hours and 35 minutes, and that flight may move to 23:40. And if a revised schedule
   takes a sequence's first flight across midnight, supplying it again with the same `next_day`s can be
   refused for a short turn. A flight that now leaves the evening before has to go at the end of the
   previous sequence. The alternative is a column that gives each sequence's day.
9. **Should a pair be listed if it keeps its connection, but loses its passengers?** It isn't. A new
   connection can take a pair's seats, so that it drops from 80 passengers to none, and only
   `--connections` shows that. The alternative is a third list.
10. **Should the search swap slots on a full runway?** It doesn't try. With one arrival allowed in 10
    minutes, two at 07:50 and 08:00 that may only trade places stay put, even if that would connect 60
    passengers. It matters most if your limits are exactly the slots that you hold.

## Rules that must always hold
1. A fixed flight never moves, and no flight moves further than I allowed.
2. Every aircraft keeps its turnaround time.
3. No runway gets more flights than its limit.
4. A connection counts only if the wait meets the minimum for its terminals and the detour is within
   the limit.
5. Counted passengers never exceed a city pair's demand or a flight's seats.
6. I'm never asked to change the schedule unless more passengers connect.

## Other rules
- Every flight is in exactly one aircraft's sequence, and leaves from where the one before it landed.
- Two aircraft that would fly the same sequence tomorrow are refused. That includes one that repeats its
  own because its `next_day` is blank.
- A sequence's flights all leave within 24 hours of its first. One that doesn't is refused as out of order.
- A city has one code, so a city with two airports is two cities.
- Distances are great circles, and each is rounded to a whole kilometer.
- Only the city pairs in demand.csv have connections. To watch a pair with no demand, list it with 0.
- A passenger who stays with the same aircraft needs the same minimum wait as any other.
- Where connections compete for seats or demand, they're shared out to carry as many passengers as the
  program can find room for. No pair, and no shorter wait, is preferred.
- Passengers whom the revised schedule carries on connections that already existed are never reported as
  a gain. So the supplied schedule's count can differ a little between runs that allow different shifts.
- A pair gains or loses when its number of connections changes. One that trades a connection for
  another isn't listed. A connection counts even if it has no seats to offer.
- Codes and names are case-sensitive, and a flight number has no spaces.
- A flight keeps its length when it moves. One that moves past midnight is shown by its new clock time.
- A runway limit for an airport that no flight uses is refused, as a likely misspelling. So is a hub,
  and so is a flight to or from a city that cities.csv doesn't list.
- terminals.csv needs a row for every terminal that has arrivals with every one that has departures.
