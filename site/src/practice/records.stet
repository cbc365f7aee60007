// The chosen track's section records, and its dream time.
import ../rules/timing { Seconds, Section }
import ./practice

pub view SectionRecords() {
  <section class="records panel">
    <h2>"Section records"</h2>
    if practice.records is some(records) {
      <dl>
        for section in Section.all {
          record = records.at(section)
          <div>
            <dt>{section.label}</dt>
            <dd class="figure"><span class="record">"{record.split}"</span></dd>
            <dd><small>"run {record.number}"</small></dd>
          </div>
        }
        <DreamTime time={records.dream_time()}/>
      </dl>
    } else {
      <p>"No records yet"</p>
    }
  </section>
}

view DreamTime(time: Seconds) {
  <div class="dream">
    <dt>"Dream time"</dt>
    <dd class="figure">"{time}"</dd>
    if practice.best?.time() is some(best) {
      <dd>
        <small>
          if time == best { "level with the best" } else { "{best - time} under the best" }
        </small>
      </dd>
    }
  </div>
}
