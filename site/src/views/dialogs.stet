// Keeps track of which dialog is open, if any.
import ../rules/report { Report }
import ./help { Help }
import ./night_form { NightForm }
import ./night_menu { OpenDialog }
import ./report_form { ReportForm }
import ./sheet_form { SheetForm }

pub type Purpose =
  | add_report
  | edit_report(Report)
  | add_sheet
  | new_night
  | edit_night
  | edit_prediction
  | open_night
  | help

var purpose: Purpose? = none

pub fn open(wanted: Purpose) { @purpose = wanted }

fn close() { @purpose = none }

pub view Dialogs() {
  showing = @purpose else return

  match showing {
    :add_report => <ReportForm key="new" report={none} on.close={close()}/>
    :edit_report(report) => <ReportForm key={report.id} report={report} on.close={close()}/>
    :help => <Help on.close={close()}/>
    :add_sheet => <SheetForm on.close={close()}/>
    :open_night => <OpenDialog on.close={close()}/>
    :new_night => <NightForm is_new={true} on.close={close()}/>
    :edit_night => <NightForm is_new={false} on.close={close()}/>
    :edit_prediction => <NightForm is_new={false} wants_prediction={true} on.close={close()}/>
  }
}
