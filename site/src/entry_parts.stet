// The views of an entry in the log.
import icons { Icon }
import locale
import ../../share/actions { Action }
import ../../src/history { ShownEntry, Subject }

pub view EntryList(entries: List<ShownEntry>) {
  <ol class="entries">
    for entry in entries {
      <li><ActionIcon action={entry.action}/><EntryStory entry={entry}/></li>
    }
  </ol>
}

view EntryStory(entry: ShownEntry) {
  <div>
    <p class="deed">
      if entry.action.is_server_ending() { "The server" } else { {entry.made.name} }
      " {entry.action.verb} "
      if entry.action is :opened | :closed {
        <SearchLinks numbers={entry.searches}/>
        if entry.subject is not :no_item {
          if entry.action is :opened { " for " } else { " without finding " }
          <CountedSubject subject={entry.subject}/>
        }
      } else {
        <CountedSubject subject={entry.subject}/>
        if not entry.searches.is_empty() { " for " <SearchLinks numbers={entry.searches}/> }
      }
    </p>
    if not entry.note.is_blank() { <p class="note muted">{entry.note}</p> }
    <small class="muted">{locale.date_time(entry.made.at)}</small>
  </div>
}

view CountedSubject(subject: Subject) {
  <SubjectLink subject={subject}/>
  if subject is :item(_, _, quantity) { " ({quantity})" }
}

pub view SearchLinks(numbers: List<Int>) {
  for i, number in numbers key number {
    if i > 0 { ", " }
    <a class="item-name" href="/searches/{number}">"Search {number}"</a>
  }
}

pub view SubjectLink(subject: Subject) {
  match subject {
    :item(id, name, _) => <a class="item-name" href="/items/{id}">{name}</a>
    :renamed_item(id, before, after) => {
      "“{before}” to " <a class="item-name" href="/items/{id}">"“{after}”"</a>
    }
    :clearance(number) => <a class="item-name" href="/clearances/{number}">"Clearance {number}"</a>
    :area(area) => <span class="item-name">{area.label}</span>
    :no_item => {}
  }
}

pub view ActionIcon(action: Action) {
  <span class="action {action.name}">
    match action {
      :carried_in => <Icon name={icons.log_in}/>
      :carried_out => <Icon name={icons.arrow_left_from_line}/>
      :still_inside | :sent_back => <Icon name={icons.undo_2}/>
      :fixed => <Icon name={icons.bolt}/>
      :confirmed => <Icon name={icons.check}/>
      :taken_off => <Icon name={icons.wrench}/>
      :left_with_model => <Icon name={icons.plane}/>
      :opened => <Icon name={icons.search}/>
      :found | :turned_up => <Icon name={icons.locate_fixed}/>
      :checked => <Icon name={icons.flashlight}/>
      :closed => <Icon name={icons.search_x}/>
      :corrected_name => <Icon name={icons.pencil}/>
      :signed => <Icon name={icons.signature}/>
      :withdrew => <Icon name={icons.hand}/>
      :restarted => <Icon name={icons.power}/>
      :unsaved => <Icon name={icons.save_off}/>
    }
  </span>
}
