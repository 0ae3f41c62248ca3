// The three alarms for the whole plant: a silent meter, a shortage and unmet demand.
part of supervisor

// If a reading is the first input since the last one expired, the silence is both new and over.
fn Supervisor.report_silence(edit self, edit turn: Turn) {
  proved require @is_heard(turn) and meter_notices(turn.outputs).size == 0
  proved require @is_sequenced(turn)
  claim @has_silence == @is_meter_silent(@now)
  claim meter_notices(turn.outputs) == silence_notices(
    turn.was_silent and not old @has_silence,
    turn.was_silent and not @has_silence,
  )
  claim @extends_on(:meter, old turn, turn) and @is_sequenced(turn)

  is_new = turn.was_silent and not @has_silence
  is_silent = @demand.is_silent(@now)
  is_over = turn.was_silent and not is_silent
  if is_new { turn.outputs.push(:silence_began) }
  if is_over { turn.outputs.push(:silence_ended) }
  @has_silence = is_silent
}

fn Supervisor.report_shortage(edit self, edit turn: Turn, demand: Lasting) {
  proved require @is_heard(turn) and @is_summed_up_by(demand) and not @is_quitting
  proved require @is_decided(turn) and turn.lacks_relief == @lacks_relief()
  claim @has_shortage == @is_shortage_due(old @has_shortage)
  claim @extends(old turn, turn) and @is_decided(turn)

  // Without readings for a whole start delay, nobody knows whether the plant is short.
  if demand.at_least is none { return }
  is_short = if @has_shortage {
    not staging.has_room(@units, demand, @settings, @now)
  } else {
    turn.lacks_relief and staging.is_short(@units, demand, @settings)
  }

  if is_short == @has_shortage { return }
  @has_shortage = is_short
  turn.outputs.push(if is_short { :shortage_began } else { :shortage_ended })
}

fn Supervisor.report_unmet_demand(edit self, edit turn: Turn) {
  proved require @is_heard(turn) and @is_decided(turn) and not @is_quitting
  claim @has_reported_unmet_demand(old @has_unmet_demand, turn.outputs)
  claim @extends(old turn, turn) and @is_decided(turn)

  if @has_shortage or @demand.is_silent(@now) { return }
  kw = @demand.latest() else return
  is_due = if @has_unmet_demand {
    @unmet_time > 0s
  } else {
    @unmet_time == @full_tally() and staging.is_unmet(@units, kw)
  }

  if is_due == @has_unmet_demand { return }
  @has_unmet_demand = is_due
  turn.outputs.push(if is_due { :unmet_demand_began } else { :unmet_demand_ended })
}

// Brings the tally up to `now`. Since the last input, nothing has changed but the reading's age.
fn Supervisor.tally_unmet_time(edit self, now: Duration) {
  claim @unmet_time == (old self).tally_at(now)

  span = @demand.fresh_until(now) - @now
  if span <= 0s or @has_shortage or @is_quitting { return }
  kw = @demand.latest() else return
  @unmet_time = if staging.is_unmet(@units, kw) {
    min(@unmet_time + span, @full_tally())
  } else {
    max(@unmet_time - span, 0s)
  }
}

fn Supervisor.full_tally(self) -> Duration { 5 * @settings.start_delay_seconds }
