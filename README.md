# What Is Behind This Wall

An HTTP store for site photos, which shows inspectors what hidden work lacks a picture before it's covered.
