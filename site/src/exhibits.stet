// The files that are attached to a statement.
import icons { Icon }
import uploads
import widgets/dialog
import ../../src/case_file { Attachment }
import ../../src/evidence

pub view Exhibits(case_id: Text, attachments: List<Attachment>, may_write: Bool) {
  for attachment in attachments {
    <div class="exhibit">
      <Icon name={icons.paperclip}/>
      <a class="typed" href="/evidence/{case_id}/{attachment.id}" rel="external" target="_blank">
        {attachment.name}
      </a>
      if may_write {
        <button
          class="ghost icon small end"
          aria-label="Remove {attachment.name}"
          data-tip="Remove"
          on.click={remove(case_id, attachment)}
        >
          <Icon name={icons.trash}/>
        </button>
      }
    </div>
  }
  if may_write {
    <uploads.DropZone class="row" on.files={for file in value { attach(case_id, file) }}>
      <uploads.FileButton class="small" on.files={for file in value { attach(case_id, file) }}>
        "Attach evidence"
      </uploads.FileButton>
      <small class="muted">"Up to 5 MB each. Everyone on the case can open it."</small>
    </uploads.DropZone>
    <uploads.UploadList group={case_id}/>
  }
}

action attach(case_id: Text, file: File) {
  overlap if running

  _ = await uploads.send(file, () => await Server.evidence.attach(case_id, file), group: case_id)
}

action remove(case_id: Text, attachment: Attachment) {
  skip if running

  if await dialog.confirm("Remove {attachment.name}?", accept: "Remove", is_destructive: true) {
    await Server.evidence.remove(case_id, attachment.id)
  }
}
