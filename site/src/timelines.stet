// Draws both accounts on one scale, with the disputes between them.
import icons { Icon }
import locale
import zone { Zone }
import ../../share/dispute { Kind, Ruling }
import ../../share/span { Span }
import ../../src/case_file { CaseFile, Figures, SideFile }
import ./axis
import ./clocks { reading_at, zone_of }
import ./fitting { Fitted }
import ./markers { Marker, Numbered }
import ./scale { Scale }
import ./section_dates { SectionDates }
import ./words { money, period }

pub view Timelines(file: CaseFile) {
  var zoomed: List<Span>? = none
  live entered = (file.customer.lines + file.provider.lines).map(line => line.entry.span)
  live whole = scale.whole(@entered)
  live shown = if @zoomed is some(disputes) { scale.close_up(disputes, @entered) } else { @whole }

  // A marker that has the focus may go when it's pressed.
  <div class="card stack timelines" tabindex="-1">
    <div class="row">
      <h2>"Timelines"</h2>
      if @zoomed is not none {
        <button class="small" on.click={@zoomed = none}>
          <Icon name={icons.zoom_out}/>"Show all"
        </button>
      }
      <Legend
        has_ruling={file.questions.any(it => it.ruling is not none)}
        has_breaks={@whole?.has_breaks() == true}
      />
    </div>
    if @shown is some(shown) {
      <div class.screen-only={@zoomed is not none}>
        <Chart file={file} scale={shown} on.zoom={@zoomed = value}/>
      </div>

      // On paper, nothing would show that some of the time had been left out.
      if @zoomed is not none and @whole is some(whole) {
        <div class="paper-only"><Chart file={file} scale={whole} on.zoom={}/></div>
      }
    } else {
      <p class="empty">"These are drawn as each side enters its account."</p>
    }
  </div>
}

view Legend(has_ruling: Bool, has_breaks: Bool) {
  <ul class="legend end">
    <li><span class="swatch paid"></span>"Payable"</li>
    <li><span class="swatch grace"></span>"Grace period"</li>
    <li><span class="swatch paused"></span>"Paused"</li>
    if has_ruling {
      <li><span class="swatch to-customer"></span>"Ruled for the customer"</li>
      <li><span class="swatch to-provider"></span>"Ruled for the provider"</li>
    }
    if has_breaks { <li><span class="swatch break"></span>"Time left out"</li> }
  </ul>
}

view Chart(file: CaseFile, scale: Scale, on.zoom: List<Span>) {
  live zone = zone_of(file)

  <div class="chart">
    <Axis scale={scale} zone={@zone}/>
    for party in [file.customer, file.provider] {
      <Lane scale={scale} label={party.side.title} class="of-{party.side.name}">
        <Downtime figures={party.figures} pauses={pauses_of(party)} scale={scale} zone={@zone}/>
      </Lane>
    }
    for kind in Kind.all if file.questions.any(it => it.dispute.kind == kind) {
      <Lane
        scale={scale}
        label={if kind is :outage { "Disputed" } else { "Pauses" }}
        class="of-disputes"
      >
        <Outcomes
          rulings={file.questions.filter_map(it => it.ruling).filter(it => it.dispute.kind == kind)}
          scale={scale}
          zone={@zone}
        />
        <Markers file={file} kind={kind} scale={scale} on.zoom={on.zoom(value)}/>
      </Lane>
    }
    if file.is_fully_ruled {
      <Lane scale={scale} label="Award" class="of-award">
        <Downtime figures={file.award} pauses={file.award.paused} scale={scale} zone={@zone}/>
      </Lane>
    }
  </div>
  if scale.has_breaks() { <SectionDates scale={scale} zone={@zone}/> }
}

fn pauses_of(party: SideFile) -> List<Span> {
  party.lines.filter(line => line.entry.kind is :pause).map(line => line.entry.span)
}

view Axis(scale: Scale, zone: Zone) {
  <div class="axis" aria-hidden="true">
    for i, tick in axis.ticks(scale, zone) key i {
      reading = reading_at(tick.minute, zone)
      <div class="tick" style.left="{scale.percent_along(tick.minute).round_to(2)}%">
        <span>
          <b>{locale.date(reading.date, :month_and_day)}</b>
          if not tick.is_midnight { " {locale.time(reading.time)}" }
        </span>
      </div>
    }
  </div>
}

view Lane(scale: Scale, label: Str, children: view(), ...div) {
  <div class="lane" role="group" aria-label={label} ...>
    <span class="lane-name">{label}</span>
    <div class="track"><Breaks scale={scale}/>children()</div>
  </div>
}

view Breaks(scale: Scale) {
  for i in 1..scale.sections.size key i {
    left_out = Span { start: scale.sections[i - 1].shown.end, end: scale.sections[i].shown.start }
    <Bar times={left_out} scale={scale} class="break"/>
  }
}

// Pauses are drawn first, so that a grace period covers the part of one that takes nothing off.
view Downtime(figures: Figures, pauses: List<Span>, scale: Scale, zone: Zone) {
  <Bars look="paused" label="Paused" spans={pauses} scale={scale} zone={zone}/>
  <Bars look="grace" label="Grace period" spans={figures.grace} scale={scale} zone={zone}/>
  <Bars look="paid" label="Payable" spans={figures.paid} scale={scale} zone={zone}/>
}

// These run along the top and the bottom of a dispute's bar, where its number can't cover them.
view Outcomes(rulings: List<Ruling>, scale: Scale, zone: Zone) {
  <Bars
    look="to-customer"
    label="Ruled for the customer"
    spans={rulings.flat_map(it => it.time_for(:customer))}
    scale={scale}
    zone={zone}
  />
  <Bars
    look="to-provider"
    label="Ruled for the provider"
    spans={rulings.flat_map(it => it.time_for(:provider))}
    scale={scale}
    zone={zone}
  />
}

view Bars(look: Literal, label: Str, spans: List<Span>, scale: Scale, zone: Zone) {
  for i, times in spans if scale.shows(times) key i {
    description = "{label}: {period(times, zone)}"
    <Bar
      times={times}
      scale={scale}
      class={look}
      role="img"
      tabindex="0"
      aria-label={description}
      data-tip={description}
    />
  }
}

view Markers(file: CaseFile, kind: Kind, scale: Scale, on.zoom: List<Span>) {
  live disputes = numbered(file, kind, scale)

  for dispute in @disputes key dispute.number {
    <Bar times={dispute.times} scale={scale} class="disputed"/>
  }
  <Fitted>
    view layout(room) {
      for marker in markers.lay_out(@disputes, room) key marker.label {
        <MarkerButton
          marker={marker}
          room={room}
          on.click={on.zoom(marker.held.map(it => it.times))}
        />
      }
    }
  </Fitted>
}

fn numbered(file: CaseFile, kind: Kind, scale: Scale) -> List<Numbered> {
  var found = List<Numbered>()
  for i, question in file.questions {
    times = question.dispute.span
    if question.dispute.kind != kind or not scale.shows(times) { continue }
    (left, right) = (scale.percent_along(times.start), scale.percent_along(times.end))
    found.push(Numbered { number: i + 1, times, price: money(question.worth), left, right })
  }

  found
}

view MarkerButton(marker: Marker, room: Int, ...button) {
  (first, is_shared) = (marker.held[0], marker.held.size > 1)
  detail = if is_shared { "{marker.held.size} disputes" } else { "Worth {first.price}" }

  <span class="marker" style.left="{marker.place.percent(room)}%">
    <button
      class="plain numeral"
      style.width="{markers.button_width(marker.label)}rem"
      aria-label="Zoom in on {if is_shared { "disputes" } else { "dispute" }} {marker.label}"
      data-tip="{detail}. Press to zoom in."
      ...
    >
      {marker.label}
    </button>
    if marker.has_price { <b class="price">{first.price}</b> }
  </span>
}

view Bar(times: Span, scale: Scale, ...span) {
  (left, right) = (scale.percent_along(times.start), scale.percent_along(times.end))
  <span
    class="bar"
    style.left="{left.round_to(2)}%"
    style.width="{(right - left).round_to(2)}%"
    ...
  ></span>
}
