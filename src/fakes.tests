// A journal and a mailer that always work. A test makes one fail with `answer_next`.
import smtp
import ./history { Entry, Journal }
import ./sending { Mailer }

pub data WorkingJournal {}

pub WorkingJournal is Journal {
  fn append(self, _entry: Entry) -> Journal.append { :saved }
}

pub data WorkingMailer {}

pub WorkingMailer is Mailer {
  fn send(self, _mail: smtp.Mail) -> Mailer.send { :ok(:accepted) }
}
