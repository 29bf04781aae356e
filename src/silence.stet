// The alarm for a resolver that has stopped dropping observations.
import logging
import ./inbox
import ./rollover { Period }
import ./tracker { no_observation_yet }

// A reading of both clocks. Observations are dated by the first, and the second can't be set back.
pub data Time { wall: Moment, steady: MonotonicTime }

type Alarm = off | put_off(since: MonotonicTime) | raised(at: MonotonicTime)

pub type Silence {
  query_interval: Period,
  latest: Moment,  // the tracker's
  since: Time,     // when the silence began
  alarm: Alarm,
}
  claim @latest == no_observation_yet or @since.wall == @latest

pub fn Silence.new(query_interval: Period, started: Time) -> Silence {
  claim result.query_interval == query_interval and result.latest == no_observation_yet
  claim result.since == started and result.alarm == :off

  Silence { query_interval, latest: no_observation_yet, since: started, alarm: :off }
}

// Logs the alarm if it's due. `latest` is the time of the newest observation.
pub fn Silence.check(edit self, latest: Moment, has_unsettled: Bool, now: Time) {
  claim never uses files

  // Silence is counted from the newest observation, and nothing but another one starts it over.
  claim @query_interval == old @query_interval and @latest == latest
  claim if latest == old @latest {
    @since == old @since
  } else {
    @since.wall == latest and 0s <= @since.steady - now.steady <= 5m
  }

  // Too long a silence raises the alarm, unless it was raised less than a query interval ago, or an
  // unsettled file has put it off for less than a minute. Nothing else raises it.
  claim (logging.error called)
    == ((now.wall - @since.wall > @query_interval or now.steady - @since.steady > @query_interval)
      and match old @alarm {
        :off => not has_unsettled
        :put_off(since) => not has_unsettled or now.steady - since >= 1m
        :raised(at) => now.steady - at >= @query_interval
      })

  // Those two times are true, so neither excuse can be stretched.
  claim match @alarm {
    :off => @length(now) <= @query_interval
    :put_off(since) => @alarm == old @alarm or (old @alarm == :off and since == now.steady)
    :raised(at) => if logging.error called { at == now.steady } else { @alarm == old @alarm }
  }

  // Nothing is left due, or the daemon would never sleep.
  claim @time_to_alarm(now) > 0s

  if latest != @latest {
    ahead = min(max(latest - now.wall, 0s), inbox.max_clock_skew)
    @since = Time { wall: latest, steady: now.steady + ahead }
    @latest = latest
  }

  if @length(now) <= @query_interval {
    @alarm = :off
    return
  }

  if @alarm == :off { @alarm = :put_off(now.steady) }
  if (@alarm is :put_off(_) and not has_unsettled) or @time_to_alarm(now) <= 0s {
    @alarm = :raised(now.steady)
    @raise_alarm()
  }
}

// How soon the alarm will be due, if no file arrives.
pub fn Silence.time_to_alarm(self, now: Time) -> Duration {
  match @alarm {
    :off => @query_interval - @length(now) + 1us
    :put_off(since) => inbox.time_to_finish - (now.steady - since)
    :raised(at) => @query_interval - (now.steady - at)
  }
}

fn Silence.length(self, now: Time) -> Duration {
  max(now.wall - @since.wall, now.steady - @since.steady)
}

fn Silence.raise_alarm(self) {
  if @latest == no_observation_yet {
    logging.error("ALARM: observations have stopped, and there has been no observation yet", [
      ("started", "{@since.wall}"),
    ])
  } else {
    logging.error("ALARM: observations have stopped", [("latest_observation", "{@latest}")])
  }
}
