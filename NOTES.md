# Notes

## Rules that must always hold
1. Every minute of my day is exactly one activity, and a report or a correction changes only the
   minutes that it names.
2. My newly reported driving always counts, up to the next later report, and is never refused as out
   of order unless it begins in a corrected minute. No resend or overtaken report then turns my
   driving into work or rest, or my work into rest, and no report at all turns a corrected minute into
   rest or takes driving out of it. A report that's sent twice in a row changes nothing the second
   time, whatever was corrected in between.
   - Limit: a resend of rest holds after `unknown` from the same minute. In `100 resting; 100 driving;
     100 unknown; 255 resting 100`, all 155 unknown minutes become rest, so two resends together can
     turn driving into rest.
3. Time that nobody can account for is never my rest, or part of a break or a pair. My rests make a
   split break only when they're long enough and in the company's order, and a pair only when they
   meet all three lengths. Under a pairing, my driving counts until a full break, or both rests of a
   pair, have come after it.
4. A stop that I'm sent to is the last one that I can reach within every limit. If there's none, I'm
   told so, and I'm never told to resume without one ahead.
5. A daemon that sleeps until the wake-up time never gives me a prompt late, as long as my truck
   keeps to its activity and its travel times.
6. When I'm told to rest until a minute, I have driving left then, and if nothing changes I'm not
   told to rest longer.
   - Limit: this is only about the minute that I was given. If my shift leaves just enough time at
     680, a plan for 680 has me resume then, but at 681 I'm told to rest until the shift comes back.
7. While I rest, I'm not told to resume before my planned departure. A plan never changes my record,
   the driving that I have left, my binding limit or my suggested stop, or any of my advice while I'm
   not resting.
8. Under limits that have no pairing and don't let work count, I get the advice that I would if my
   berth time were rest.
9. The library refuses bad data from my truck or my company, and that call neither changes my record
   nor crashes the daemon.
10. A handle whose old history is corrected to unknown doesn't grow.
    - Limit: trimming has to name every old minute, even those that are unknown already. Overtaken
      driving is refused only in a corrected minute, so each gap has to be remembered. A daemon that
      trims only the shifts keeps about 50 bytes a night.

## Other rules
**Limits and breaks**
- One minute that isn't rest or berth breaks a rest in two. If a limit lets work count, any unbroken
  run of work, rest and berth is one rest, for that limit's full break and splits alone.
- A split break gives back all of its limit, at the end of its last part. One unbroken rest is at most
  one part, however long it is.
- A break is complete at the first rest that can complete it, and uses up every rest before it.
  Under 15 + 30, rests of 15, 30 and 30 make one break, at the first 30. So a correction that adds
  an earlier rest can leave a driver less time, and one that makes the 15 unknown can give them more.
- Two rests pair if both come after the limit's last break, each is at least the least length,
  together they reach the total, and at least one is a berth rest, which holds the berth length of
  unbroken berth minutes. Either may come first, and other rests may lie between. A rest under way is
  judged by its minutes so far.
- A rest may be in several pairs. The limit counts from the end of the latest rest that pairs with a
  later one or, with no pair, from its last break.
- A limit on elapsed time counts short rests too, including the earlier parts of a split. If it has a
  pairing, it leaves out one whole rest since its count began: the longest that is a berth rest, or
  pairs with the rest that it counts from.
- A setup is refused if a pairing has a length out of range or a least above its berth length, if a
  limit with a pairing has no full break, has splits or a window, or lets work count, or if a limit
  on duty or elapsed time lets work count.

**Advice**
- A driver may use a limit up exactly: a stop 70 minutes away is in reach with 70 minutes left. One
  that's 0 minutes away is always in reach, even for a driver who is over a limit.
- A driver whose activity is unknown is prompted as if driving.
- A working driver who has no driving left is told to stop, even while their work counts toward a
  break, until that gives some back. The binding limit is the first listed that's used up, so it
  doesn't say whether other work may go on.
- A resting driver keeps resting until they can reach a stop that's beyond the warning time, so that
  they aren't stopped again as they set off. If no rest would allow that, they wait for the farthest
  stop that rest can bring in reach or, with none, until they have any driving left. If no stop ahead
  is in reach then, and no planned departure is still to come, they're told that there's none.
- `resume` means that the driver may go, and is given even partway through a break. It turns back
  into `keep_resting` if a limit on elapsed time runs down while they stay.
- The driving that's left and the binding limit may change before the wake-up time.
- A plan may lie in the past. It stays until it's replaced or cleared, so it holds again if the clock
  goes back.

**The record**
- The record tells berth from rest, so a report of one doesn't repeat a report of the other. Going
  from one to the other is a change, and advice for a minute before it is refused, in spite of rule 8.
- A refused report isn't remembered, so sending it again isn't a repeat, and it may be accepted then.
- A correction never changes what the driver is doing from its end on, even if it ends now. If all
  of a rest so far is corrected to driving, the driver is resting again from now, until a report.
- Times, lengths and travel times are refused beyond 10,000,000,000 minutes. A wake-up time or the
  end of a rest may lie beyond that.

**The sample**
- It refuses any argument but `us`, so that a mistyped one can't select the wrong limits.
- It logs "It's before the last report." for every report that's out of order, even a resend from the
  same minute as the last.
